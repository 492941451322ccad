# Offshore pipe isolation permits

An HTTP service that checks valve isolation plans against a platform's piping, and refuses work
permits that would undo another crew's protection.
