# GAP
list = [ _, _ ]
record = rec( NAME := _, NAME := _ )
matrix = [ ]
matrix = [ [ _, _ ], [ _, _ ] ]
point = [ _, _, _ ]
point = [ _, _ ]
end = ;
comment = # _
continuation = \
