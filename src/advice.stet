// Why a line couldn't be tried, and what to type in its place. The line then does nothing.

pub data Advice { text: Text }
