# PARI/GP
list = [_, _]
record = [_, _]
matrix = [;]
matrix = Mat(_)
matrix = Mat([_, _])
matrix = [_, _; _, _]
matrix = Mat([_, _; _, _])
matrix = [[_, _], [_, _]]
point = [0]
point = [_, _]
string = "_"
comment = \\ _
comment = /* _ */
continuation = \
reserved = I O Pi eta gamma omega psi sigma theta zeta
