# Cheese Batch Grouping Tree

A full-screen terminal program that shows which cheese batches belong together, from a CSV table of
tasting scores. So far it reads the table, or a made-up sample, and lists the batches.
