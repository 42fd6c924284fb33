# Magma
list = [_, _]
list = [* _, _ *]
record = <_, _>
matrix = Matrix(Integers(), 0, 0, [])
matrix = Matrix([[_, _], [_, _]])
matrix = [[_, _], [_, _]]
point = [_, _, _]
point = (_ : _ : _)
point = [_, _]
string = "_"
end = ;
comment = // _
comment = /* _ */
continuation = \
reserved = and div eq ge gt in le lt mod ne not or
