
3843529871 13813 22 2 4868
