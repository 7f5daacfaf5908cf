# mondrian
A Stet package that splits records along several keys into narrow groups that all meet a minimum size.
