// Lets the bash that goes before a command be laid out for reading.

// Joins the lines of `code`, each of which has to be able to run on into the next. The command
// then still stands on line 1, which is what bash's messages and $LINENO say.
pub fn one_line(code: Str) -> Text { code.lines().map(line => "{line.trim()} ").join("") }

expect one_line("f() \{\n  true;\n};") == "f() \{ true; }; "
