# SageMath
list = [_, _]
list = (_, _)
power = _^_
power = _**_
comment = # _
continuation = \
