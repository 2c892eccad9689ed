// Why the atoms' bindings fit, if any substitution does.
part of instance
