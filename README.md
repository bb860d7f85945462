# Corpus keeper

An HTTP service that collects a library's generated test inputs, and keeps a small working set that still reaches every code branch that has been reached so far.
