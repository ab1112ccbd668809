form { max-width: none }
