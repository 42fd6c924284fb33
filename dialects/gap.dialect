# GAP
list = [ _, _ ]
record = rec( NAME := _, NAME := _ )
end = ;
comment = # _
continuation = \
