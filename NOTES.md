# Notes

## Rules that must always hold
1. Nothing that I wrote is ever altered. Only the command's own brackets come and go.
2. Both dates in a pair name the same day.
3. A date with several plausible readings, or outside the table, is flagged and not converted.
4. No date ever gains a second counterpart, however often I run the command, and even if I wrote the first one myself.
5. When I change a date, its old counterpart is corrected, or removed if the date can't be converted any more.
6. A crash or a full disk never leaves my notes half written.
