# morph

A script machine whose arrays hold raw bytes, integers, floats or mixed values as needed, with each creation site learning which storage to start with.
