# You Can Let Go Now

A terminal game about teaching a child to ride a bicycle. SPEC.md describes it.
