/* On a phone, a long badge goes below the name, and doesn't squeeze it. */
.wraps { flex-wrap: wrap; row-gap: .25rem }
.wraps > div { flex: 1 1 9rem }
.wraps small { white-space: normal }
