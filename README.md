# lazy
Adaptors that reshape a sequence while it's still being read. They work on any items, and read only
as much input as the answer needs.
