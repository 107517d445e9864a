
2999874873 5601 19 2 3898
