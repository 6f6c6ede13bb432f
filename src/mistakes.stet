// Something that's wrong with the input. `offset` counts bytes from its start.
pub data Mistake { offset: Size, message: Text }
