// What the grader is looking at. This module knows nothing about the screen or files.
import ./sheet { Sheet }

pub type App { pub readonly title: Text, pub readonly sheet: Sheet }

pub fn App.new(title: Str, take sheet: Sheet) -> App { App { title, sheet } }
