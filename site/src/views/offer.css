.new-food { color: var(--primary-text) }
