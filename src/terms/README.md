# The terms of the claims
These files hold the spec functions that the claims are written in, by subject. They spell out the numbers in the package's README.md, and repeat the code's tests on purpose. Don't merge them with the code or use its constants, or one slip would change both.
