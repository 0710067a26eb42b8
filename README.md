# Whose Truck Goes Next

`turns` keeps a truck owners' union's turn list from day to day. SPEC.md says what it has to do.
