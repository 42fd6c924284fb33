# GAP
list = [ _, _ ]
record = rec( NAME := _, NAME := _ )
matrix = [ ]
matrix = [ [ _, _ ], [ _, _ ] ]
point = [ _, _, _ ]
point = [ _, _ ]
string = "_"
end = ;
comment = # _
continuation = \
reserved = E X Z
keywords = and break continue do elif else end false fi for function if in local mod not od or
keywords = quit rec repeat return then true until while
