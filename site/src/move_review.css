/* On a phone, a long badge goes below the name, and doesn't squeeze it. */
li { flex-wrap: wrap; row-gap: .25rem }
li > div { flex: 1 1 9rem }
li small { white-space: normal }
