# Prints a survey with all its farms in one district. The district has to be its second column.
BEGIN { FS = OFS = "," }
NR > 1 { $2 = "A" }
{ print }
