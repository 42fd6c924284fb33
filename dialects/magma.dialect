# Magma
list = [_, _]
list = [* _, _ *]
record = <_, _>
end = ;
comment = // _
comment = /* _ */
continuation = \
