// What the user is told about a file or folder that had to be skipped, or couldn't be moved.

// `name` is the one that it has now.
pub data Trouble { name: Text, reason: Text }
