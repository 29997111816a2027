# handles

A table of handles that can be copied from holder to holder, and recalled.
