# shingle

Block reads and writes that survive power cuts, on a simulated shingled disk. See SPEC.md.
