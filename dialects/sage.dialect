# SageMath
list = [_, _]
list = (_, _)
record = {'NAME': _, 'NAME': _}
record = {"NAME": _, "NAME": _}
power = _^_
power = _**_
comment = # _
continuation = \
