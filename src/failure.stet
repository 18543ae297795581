// What stops the program. main shows its message, and exits with 1.
pub data Failure { message: LogLine }
