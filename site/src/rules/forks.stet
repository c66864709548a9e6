// Which way each fork offers its lantern.
