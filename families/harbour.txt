# One couple to a line, and then their children.
#   +  married        &  not married        ?  a parent that nobody recorded
# Mark each person (f) or (m) once, anywhere.

Walt (m) + Edie (f): Ann (f), Bob (m), Carl (m)
Otto (m) + Vera (f): Sue (f), Tess (f)

# Ann married twice, so Dora and Fay are half-sisters.
Ann + Hal (m): Dora (f), Eli (m)
Ann + Ivo (m): Fay (f)

# Two brothers married two sisters, so Gus and Hope are double first cousins.
Bob + Sue: Gus (m)
Carl + Tess: Hope (f)

# Nobody knows whether Jim was Lena's father too.
Dora & Jim (m): Kit (m)
Dora + ?: Lena (f)

Gus + Meg (f): Nell (f)
Nell + Omar (m): Pia (f)
