.questions li + li { margin-top: .75rem }
.printed-reflection { white-space: pre-line }

@media screen { .printed-reflection { display: none } }
