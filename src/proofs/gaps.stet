// Why the gaps can be added up in sorted order.
part of gaps
