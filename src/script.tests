import ./helpers { file_id }

test "a script has a command on each line, apart from blanks and comments" {
  expect parse("# Ann moves.\r\n\njoin ann general,leave  ann lobby\r\nread user:ann # Check.") == [
    :run(:write([
      Change { user: "ann", room: "general", is_member: true },
      Change { user: "ann", room: "lobby", is_member: false },
    ])),
    :run(:read([file_id("user:ann")])),
  ]
}

fn problem_in(source: [u8]) -> Problem? {
  _ = parse(source) catch e { return e.problem }
  none
}

test problem_in {
  ""                                   => none
  "enter ann general"                  => :unknown_command
  "join ann"                           => :bad_change
  "join ann general,"                  => :bad_change
  "join ann general, read a b"         => :bad_change
  "join ann ../general"                => :bad_name
  "leave ann c#, join ann f#"          => :bad_name
  "read user:ann#12 room:den"          => :bad_file
  "close"                              => :bad_mark
  "close den"                          => :bad_mark
  "close room:den,"                    => :bad_mark
  "close room:den user:ann"            => :bad_mark
  "reopen room:den, join ann den"      => :bad_mark
  "join ann den, close room:den"       => :bad_change
  "close room:*"                       => :bad_mark
  "join * den"                         => :bad_name
  "start c reopen user:ann"            => none
  "read"                               => :bad_file
  "read general"                       => :bad_file
  [0xff]                               => :not_utf8
  "settle w"                           => :extra_words
  "start w"                            => :bad_control
  "start w kill w"                     => :bad_job
  "start r read user:a\nstep r 0"      => :bad_count
  "step r"                             => :not_started
  "start w join a b\nkill w\nfinish w" => :not_started
  "start w join a b\nstart w join a c" => :already_started
  "start w join a b\nkill w\nstart w join a c" => none
}

test "a name is taken whole or refused, whatever byte is in it" {
  byte = u8(each(0..256))
  name = concat(["c", [byte], "x"])
  source = concat([each("leave ann ", "read user:"), name, each("", " # Why.", "\t#")])
  if "abcdefghijklmnopqrstuvwxyz0123456789-_".bytes.has(byte) {
    expect match parse(source) {
      [:run(:write([change]))] => change.room.bytes == name
      [:run(:read([file]))] => file.name.bytes == name
      else => false
    }
  } else {
    expect problem_in(source) is not none
  }
}
