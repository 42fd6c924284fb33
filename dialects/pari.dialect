# PARI/GP
list = [_, _]
comment = \\ _
comment = /* _ */
continuation = \
