# Notes

## Open questions about the spec
- **How is a file's station known?** The spec doesn't say. We take it from a `Station:` line in the preamble, then from a station column, and then from the file's folder.
- **How is a file's date known?** We take it from the sampled rows, then from the preamble, and then from the file's path. Modification times are ignored, since copying an archive changes them.
- **What does "can be combined" mean?** We take it to mean that the rows can be stacked in one table, on all their columns or on those that they share.
- **Is a symbolic link a special file?** We treat it as one: it's listed and never followed.

## Rules that must always hold
1. Every file is in exactly one layout, or is listed with the reason that it isn't.
2. Files share a layout exactly when they have the same columns in the same order.
3. Two columns that appear together in any table are never treated as a rename, even through a chain of renames.
4. A pipe, a socket or a device is never opened, whatever it's called.
5. Only the top of a file is read, and nothing in the archive is changed.
6. Tables that seem to use different units are never offered for combining without a warning.
