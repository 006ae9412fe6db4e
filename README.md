# Bilingual Numbering Schemes

An HTTP service where a drafting office keeps a bill's numbering and cross-references aligned in
English and French. SPEC.md describes it.
