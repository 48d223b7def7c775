test parse {
  "shell 123 120", false           => :shell(123, 120)
  "shell 123 1", false             => :shell(123, none)
  "exiting", true                  => :exiting
  "[1]+ 124 Running gen", true     => :job(124)
  "     125 | sort &", true        => :job(125)
  "the rest of a job's text", true => none
  "shell 126 127", true            => :job(126)
}
