expect escape("Alice's Evidence; or, \"Who?\"") == "Alice's Evidence; or, \"Who?\"".bytes
expect escape(`a';b|c\`) == `a'\;b\|c\\`.bytes
expect read_title(`AC\DC'\;'';x`).0 == `AC\DC';'`.bytes
expect read_title(`a\\|b`).1 == "|b".bytes
expect [0, 1, 2, 3, 4, 5].map(room => fitting_size("a|b", room)) == [0, 1, 1, 2, 3, 3]
