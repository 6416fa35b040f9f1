# Journal Submission File Gatherer

An HTTP service that stores a paper's source folders, and freezes the flat set of files that a
journal wants.
