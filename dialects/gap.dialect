# GAP
list = [ _, _ ]
end = ;
comment = # _
continuation = \
