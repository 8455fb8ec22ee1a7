The 2009 harvest was lost to hail.
