.columns { --gap: 1rem 2.5rem }
textarea { min-height: 8rem }
.questions li + li { margin-top: .75rem }
.printed-reflection { white-space: pre-line }

@media screen { .printed-reflection { display: none } }
