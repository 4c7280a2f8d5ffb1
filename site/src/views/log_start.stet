// When the log begins.
