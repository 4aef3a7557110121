# Gas main, until the end of March.
Mill Lane
