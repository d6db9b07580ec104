expect read("+44 (20) 7946-0000") == some("442079460000")
expect read("0044 20") == some("4420")
expect read("123456789012345") == some("123456789012345")
expect read("1234567890123456") is none
expect read("020 7946") is none
expect read("4.47701E+11") is none
expect read("44x") is none
expect read("+") is none
