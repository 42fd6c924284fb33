# PARI/GP
list = [_, _]
record = [_, _]
comment = \\ _
comment = /* _ */
continuation = \
