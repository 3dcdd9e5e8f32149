# A made-up trial: 200 plants in 4 plots, with 11 markers on each of 4 chromosomes.
plots north north north north north north north north north north north north north north north north north north north north north north north north north north north north north north north north north north north north north north north north north north north north north north north north north north east east east east east east east east east east east east east east east east east east east east east east east east east east east east east east east east east east east east east east east east east east east east east east east east east east south south south south south south south south south south south south south south south south south south south south south south south south south south south south south south south south south south south south south south south south south south south south south south south south south south west west west west west west west west west west west west west west west west west west west west west west west west west west west west west west west west west west west west west west west west west west west west west west west west west west
marker c1m0 1 0 BBABAAAABBAAAAAABBABAAABAAAAAAAABBAAAABBABBAABABBABABBBBBABBABBABBBBBBBBAAAAAABBBBABBABABBBABBBBBBABABBAAABAABBBBAAABBAABBAABBAABBABAABBAABBBBABABBAABBBABABABBBBBAABBABBBBBBBBBABBBABABBBABABBAAABBAAAA
marker c1m1 1 10 BBABAAAABBBAAAAABBABAAABAAAABAAAAAAAAABBABBAABABAABABBBBBBBBABABBBBBBBBBBAAAAABBBBBBBABAABBABBBBABABABBAAABAABABBAAABBAABBABBBBABBABAABAAABBBBABABBAABBBABABABBBABAAABABABBBAABBABBBABAABBBBABBAABBBAAAA
marker c1m2 1 20 BBABAAAABBBAAABABBAAAAABBAAABAAAAAAAAABBAABAABABAABABBBBBBBBABABABBBBBBBBAAABABBABBBAABAABBBBBAAABABABBAAABAABABBAAABBAABBABBBBBBAABAABAAABBBBAAABBAABBBABABBBBBBBAAABABAABBAABBABBBABAABBBBABBAABBBBAAA
marker c1m3 1 30 ABABAAABBBBAAABABAAAABABBAAABAAAAAAAABBBABBAAAABABBABBBABBBBABABABBBBBBABAAABAABABBBBABABBABBBAAABAAABAABABAABABBAAABBAABBAAABBBABABAABAAABBBBAAABBAABBBABAABBBBBBAABAABBABBAABBABBAABAABBBBABBAABBBBABA
marker c1m4 1 40 ABABAAABBABAAABABAAAABABBAAABAAAAAAAABBBABBABAABABBABBBABBBBABBBABBBBBBABAAABAABABBBABAABBABABAAABAABBAABABAABABBBAABBAABBBAABBBABABAABAAABBBBAAABBAABBBABAABBABBBAABABBBABBAABAABBAABAABBBBAABAABBBBBBA
marker c1m5 1 50 ABABAAABBABABABABAAAABABBBAABAAAAAABABBBABBABAABABBABBBBABBBABBBABBBBBBABAAABAABABBBABAAABABABAAABAABBAABABAABABBBAABBAABBBBABBBAAABBABAABBBBBAAAABAABBBABAABBBBBBAABABBBABAAABAABBAABAABBBBAAAABBBBBABA
marker c1m6 1 60 ABAAAAABBABABABABABAABBBBBAABAAAAAABABABABBABAABABBABABBABBBBBABABBBBBAABAAABAABABBBABAAABABABBAABAABBABBABAABBBABAABBAABBBBABABAAABBABAABBBBBAAAABAABBBBAAABBBBBBAABABBBABAAABAABBAABAABABBAAAAABBBBABA
marker c1m7 1 70 ABAAAAABBABABABABABAABBBBBAABAABABABABBBABBAAAABABBABABBABBABBABABBBABAABAAABAABABBBABAABBABABBAABAABBABBBBAABBBABAABBBABBBBBBABAAABBABAAABBBBAAAABAABBBBAAABABBBBAABABBBABAAABAABAAABAABABBAAAAABBBBABA
marker c1m8 1 80 ABAABAABBABABABABABAABBBBBAABBABBBABABBBABBABAABABBABABBABBABBABABBBABAABAAABABBABBBABBABBABABAAABAABBABBBBABBBBAAAAABBBBBBBBBABAAABBABABABBBAAAAABAABBBBAAABABABBAABABABBABAAAAABAAABABBABAAAAAABBABABA
marker c1m9 1 90 ABAAAAABAAABBABABABAAABBABAABBABBBABABBAABBBAAABABBABABBABBABBAAABBBABAABAAAAABBABBBABBABBABBBAAABAABBABBBBABABBAAAAABBBBBBBBBABBBAABABABABBBAAAAABAABBBBAAABAAABBAABABABBBBABABABAABBABBABAAAAAABBABABA
marker c1m10 1 100 ABAAABABAAABBAAABABAAABBABAABBABBBAAAAAAABBBAAAAABBBBAABABBABBABABBBABAABAAAABBBABBBABBABBBBBBAABBAABBABBBBABABBAAAABABBBBBBABABBBAABAABBBABBAAAAABAABBBBBAAAAAABBAAAABABBBBABABABAABBABBABAAAAAABBABABA
marker c2m0 2 0 ABBBBBAAABAABAAAABABBAAAAABBABBABBABAAAAABABBBAABBBBBBBAABBBAABBBAAABBABABAAABABBBBAABBBAAABABBBBABBABAABBBABBBBBBABABABABBBBBBBABBABABAAAABAABBAAABABBABAAABAABBBABAABABBAABAABABBAAAAAABABBABAABAAABBA
marker c2m1 2 10 ABBBBBAAABBABABAABABBAABBABBABBABBABAABAABABBBAABBBBBBBAABBAAAABBAAABBABBAAABBABBBBAABBBAAABAABBBABBBBAABBBABBBBBBABABABBBBAABBBABBBBABAAAABAABBAAABABBBBAABAAABBBABABBABBAABAABABBAAAAAAAABBABAAAAAABBA
marker c2m2 2 20 AAABBBAAABBABBBAABABBAABBABBAABABBABAABAABABBBAABBBBABBABBBAAAABBAAABBABBAAABBABBBBBABBAAAABAAABBBBABBBABBBABBBBBAABBBABBBBAABBBABBBBABAAAABAABAAAABABABBAABBAABBBABABBABBABBAABABAAAAAAAAABBAAAAAAAABBB
marker c2m3 2 30 AAABBBAAABBABBBAABABBAABBABBAABABBABAABAABABBAAABBBBABBBBABAAABBBABABBABBAAABBABBABAABBAAAABAAABBBBABBBABBAABAABBAABBBABBBBAABBBABBBBABAAAAAABBAAABBABABBBABBBABBBABABBABBABBAABABAABAAAAAABBAAAAAAAABBA
marker c2m4 2 40 AAAABBBAABBABBBBABABBAAABBBBAABABBABBABAABABBAABBBBBABBBBABAABBBBABABBBABAAABBAABABAABBBAAABAABBBBBABBBBBBAABAABBAABBBABBBBAABBBABBBBABAAABAABBAAABBABABABABBBABBBABBBBABBABBAAAABABBBAAAABBBAAAAAAAABAA
marker c2m5 2 50 AAAABBBAABBABBBBAAABBBAABABBAABABBAABABAABABBAABABBBABBBBABAABBBBABABBBABAAAABABBABAABBBBAABAAABBBBABBBBBBAABAABBAABBBABBBBAABBBABBBBAAAAAAAABBAAAABBBBAABABBBABBBABBBBABBABBAAABBABBAAAAABBBAAAAAAAABAA
marker c2m6 2 60 ABAABBBAABBABBABAAABBBAAAABBAABABBAABABAABABBAABABBBABBBBAAAAABBAABABBBABAAAABABBABAABBABAABAABABBBABBBBBBABBAABBAABBBABBBBAABBBABBBBAAAAAAAABBAAAABBBBAABABAAABBBABBBBABBABBAAABBBBBAAAABBBBAAABAAAABBA
marker c2m7 2 70 ABAABBAAABBABBABAAAABBAAAABBAABABAAABABAABABBABBABBBABBBBAAAAAAAAABABBBABAABABBBBABAABBBBAABAABABBABBBBBBBABBAABBABBABAAABBAABBBABBBABAAAAAAABBAAAABBBAAABABAAABAAABBBBABBABBBABBBABBAAAABABBAAABAAAABBA
marker c2m8 2 80 BBAABBAABBBABBABAAAABAAAAAABAABABAAAAABAABABBABBABBBABBBBAAAAAAAAABABBBABAABABBBBABAABBBBABBAAAAABABBBBABBABBAABBAABABAAABBAABBBABBBABABABBAABBAAAABBBAAABABAAABABABBBBABBABBAABBBBBBAAAABABBAAABAAAABBA
marker c2m9 2 90 ABAAAAAABBBABBABAAAABBAAAAABAABABAAAAABAABBABABBABBBABABBAABBAAAAABABABABAABABABBBBAABBBBABBAAAAABBBBBBABBABBAABBAABAAAAABBAABBBABBBABABABBBABBBAAABBBAABBABAAABABABBBBABBABBBABBBBBBAAAABABBAAABAABABBB
marker c2m10 2 100 ABAAAAAAABBABBABAAAABBAAAAAABABABAAAAABAABBBBABBABABAABBBAABBAAAAABABABABAAAABABBBBABBBBBAABAABAABBBBABABBBBBAABBAABAAAAABBAABBBBBBBBBABABBBABBBBAABBBAABBABAABBABABBBBABBABBBABBBBBBAAAABBBAAAABAABABBB
marker c3m0 3 0 AAABBABBAAAABBBAAABABABBBABABBAAAAAABAAAABAABBBAAABBAABAAABABAAAABABABBABBBBABBBBBBBABABBABBBABBAAAABABAABBAABAAAAABBAABAAAAAAABAAABAABABAABBAAAABABBBBABAAABBBBBBAAABBBBBAAABBAAABBBAAAABBBBABBAABAAAAA
marker c3m1 3 10 ABABBBBBAAAABABAAABABABBBAAABBAAAABABABBABAABBBABABBAABAABBABAAAABABABBABBBBABABBBBBABAABABBBAABAAAABABAABBAABBAABABBAABBBAABAABAABBAABAAAABBAAAABABBABABAAABBBBBBAAABBBBBAAABAAAABABAAAAABBBABBAABAAAAA
marker c3m2 3 20 ABABBBBBAAAABABAABBABABBBAAABBAAAABABABBABABBABABABBAABBABBABBAAABABABBABBBBAAABBBBBABAABABBBABBAAAABABAAABAABBAABABBAABBBAABAABAABAAABAAAABBAAAAAABBABABAAABBBBBBAAABBBBBAAABAAAABABAAAAABBBABBAABAAAAA
marker c3m3 3 30 ABABBBBBABAABABAABBABAABBAAABBAAAABABABBABABBABABABBAABBABBABBAAABABABBABBBAAAABBBBBAAAABABBBABBAAAABABAAABAABBAABBABABBBBAABAABAABABABAAAABAAAAAAABBABAAAAABBBBBBAAABBBABABABAAAABABAAAABBBBAABAABBAABA
marker c3m4 3 40 BBABBBBBABAABABAABBABAABBAAABBAAAABABABBABABBABBAABBAABBABBABBAAAAABABBABBBAAAABBBBBBAAABABBBABAAAAABBBAAABAABBBAAAABABBBBAABAABBABABAAAAAABAAAAAABBBABAABAABABBBBAAABAAABABABBAAABBBAAAABAABAABAABBABBA
marker c3m5 3 50 BBABBBBBABAABABAABBBBAABBAAABBABAABABABBABABBABBAABBAABBABBABBAAAABBABBABBBAAAABAABBBAAABABBAABAAAAABBBAAABAABBBAAAABAABBBAABAABBABABAAAABAAAAAAAABBBABAABAABABBBBAAABAABBABABBAAABBBAAAABAABAABAAABABBA
marker c3m6 3 60 BBABBBBBABBBBBBAABBBBAABBABABAABABBABBBAABABBABBAABBAABAABBABBABAABBABBABABAAAABBABBAAAABABBAABAAAAABBABAABAABBBAAAABBBABBAABAABBABABABAABAAAAAAAABBBABAABAABABBBBAAABAABBABABBAAABBBAAABBAABAABAAABBBBA
marker c3m7 3 70 BBABBBBBBBBBBBBAABBBBBABBAAABAABBBBBBBAAABABBABBAABAAABAABAABBAAAABBAABABBBAABABBBBBAAAABABBAABAAAAABBABAABAABAAAAAABBBABBAABAABBBBABAAAABAAAAAAAABABABAABAABABBABAAABAABBABAABAAABBBABABBAABAABAAABBBBB
marker c3m8 3 80 BBABBABBBBBBBBBAABBBBAAABAAABAABBABBBBBAABABBABBAABBAABAABAABBBAAABBAABABBBAABABABBBAABABABBABAAAAAABBABAABAABAAAABABBBABAAAAAABBBBABAABAAAAAAAAAABABABAAABABABAABAAABAABBBAAABAAABABABABBABBBABAABBBBBB
marker c3m9 3 90 ABABAABBBBBBBBBAABBBAAAABAAABAABBABBBBBAABAABBBBAABAAABAABABBABAAABBAABABABAABABABBBAABABABBABAABAAAAAABAABAABAAAABABBBABABAAAABBBBABAABAAAAAABBAABABABAAABABABAABAAABAABBAAAABBAABABABABBABBBABAABABBBB
marker c3m10 3 100 ABABABABBBBBBBBABABBAAAABAAABAABBABAABBAABAABBBBAABBAABAABABBABAAABBAABABABAABABABABAABBBABAABAABAAAAABAABBAAAAAAABABBBABABAABABBBBABAABAAAAABBBAABABABAAABABABAABAABBAABAABAABBAABABABABAABBBABAAAABBBB
marker c4m0 4 0 BAABBBBABAAABAAABBBABBBABBBBAAABBABAABBBBABAABAABBABABBBAABBBBAAAAAABABAABBAABBBAAAAAAABBBBBBAAABAAAAABBBABAAABBBBAAABBBBABBBBBABABBAABBBBABBAAAAABABABBBBBBBAABABBABAAAAABAAAAAABAAABABBBBBBAABBBBBBBAA
marker c4m1 4 10 BAABBBBABAAABAAABBBABBBABABAAAABBABAAAABBABAABAABBABABBBBABBBBAAAAAABABAABBAABBBAAAAAABABBBBBAAABAAAAABBBABAAAABABAAABBBBABBBBBABABBAABBBBABBAAAAABABABBBBBBAAABABBABAABAABAAAAAABAAABABBBBBBAABBBBBBABA
marker c4m2 4 20 BBABBBBABAAABAAABBBABBBABABAAABBBAAAAAABBAAAABAABAAAABBBAABBBBAAAAABBABABBBAABBBAAAAAABABBBBBAAABAAAAABBBABAAAAAABAAABBABABABBBABABBBABABBABBAABBABABABABBBBBAABAABABAABAABAAAAAABAAABABBBABBAABBBBBBABA
marker c4m3 4 30 BAABBBBAAAAABAABABBBBBAABABAAABBBBAAAAABBAAAABABBBAAABBBAABBBBAAAABBBBBABBBAABABABAAAABABBBBBAAABAAAAABBBABAAABAAAAAABBABABABBBABAABBBBABBABBAABBABABABABBBBBAABAABABAABAABABAAAABBAABABBBABBAABABABBBBA
marker c4m4 4 40 BBABABBAAAAABAABABBBBBAABABAAABBBBAAAAABAAABABAAAAAAABBBAABBBBAAAABBABBABABAABABABBAAABABBBBBAAABAAAAABBBABAAABAABAAABBABABABBBABAABBBBABBABBAABAAAABABABABBBAABAABABAABAABABAAAABBAABABBBABBBABABABBBBA
marker c4m5 4 50 BBABABBAAABABAABABBBBBAABAAAAABBBBAAAAABAAABABAAAAAAABBBBAABAAAAAABBABBABAAAABABABBAAABABBBBBBAABAABAABBAABAAABAABAAABBABABABABABAABBBBABBABBAABAAAABABABAABBAABAABABAABAABABAAAABBBABABBBABBBABABABBBBA
marker c4m6 4 60 BBABABBAAABABAABABBBBBAABAAAAABBBBAAAAABAABBABAAAAAAABABBAABAAAAAABBABBABAAAABABABAAAABABBBBBBAABAABAABBABBAAAABABAAABBABABABABABABBBBBABBABBABBAAAABAAABAABBAABAABABAABAAAABAAAAABBABABBBABABABABABBBBA
marker c4m7 4 70 BAABABBBAABABAABABABBABABAAAAAABBAAAAAABAABBABBAAAAAABBBBAABAAAAAABBABBABAAAABABABAAAABBBBBBBBBABAABAABBBBBAAAABABAAABBABABABABABAABBBBABBABBABAAAABBAAABAABBAABABAABAABAAAABAAABABBABABBBABABAAABABBBBA
marker c4m8 4 80 BAABABBBABBABAABBBABBABABBAAAAABAAAABAABAABBABBAABAAABBBBAABAAAAAABBBBBABAAAABABABAAAABBBBBBBBBAABABAABBBBBABAAAABAAABBAAABABABABAABBBBBBBABBABAAAABAAAABAABAAABABAABAABAABABAABBABBABAABBABAAAAABBBBBAB
marker c4m9 4 90 BAABABBBABBABAABBBBBBABABBBAAAABAAAABAAAAABBAABAAAAAABBBBAABAAAAAABBBBAABAAAABBAABABAABBBBBBBABBABABAAABBBAABAAAAAAAAABABABABABABAABABBBBBABBAAAAAAAAAAABAABAAABABAABAABAABABAABBAABABAABBABAAAAABABBABB
marker c4m10 4 100 BAABABBAABBABABBBBBBBABABBBAAAAAAAAABAAAAABBAABAAAAAABBBBBABBAAABBBBBBAABAAAABBAABABAABBABBBBABBABAAAAABBBAABAAAAAAAAABABABABABBBAABABBBBBABBAAAAAAAAAAABAAAAAABABAABAABAABABAABBAABABAABBABAAAAABABBABB
