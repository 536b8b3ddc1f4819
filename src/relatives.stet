// Finds words such as WIFE OF, after which a name is a relative's and not the owner's.
