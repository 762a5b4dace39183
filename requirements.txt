# The glue needs only colorsys, which comes with Python.
