# Magma
list = [_, _]
list = [* _, _ *]
end = ;
comment = // _
comment = /* _ */
continuation = \
