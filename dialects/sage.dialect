# SageMath
list = [_, _]
list = (_, _)
record = {'NAME': _, 'NAME': _}
record = {"NAME": _, "NAME": _}
matrix = matrix([])
matrix = matrix([[_, _], [_, _]])
matrix = Matrix([[_, _], [_, _]])
matrix = [[_, _], [_, _]]
point = (_, _, _)
point = (_ : _ : _)
point = (_, _)
point = [_, _, _]
point = [_, _]
string = '_'
string = "_"
power = _^_
power = _**_
comment = # _
continuation = \
trailing = ,
reserved = and in is lambda not or
