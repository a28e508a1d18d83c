button { flex: none }
