expect is_name("Zoë") and is_name("a".repeat(40))
expect not is_name(each("", "ann lee", "ann\n", "ann\u{1b}[2J", "a".repeat(41)))
