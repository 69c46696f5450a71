/* It has room for its longest advice, so that the window below doesn't move under the pointer. */
aside { min-height: 6.4rem; padding: 0.5rem 0.8rem; border: 1px solid #ecca7a66; border-radius: 14px; background: #ecca7a14 }
aside small { font-size: 0.72rem; color: var(--gold) }
aside p { font-size: 0.9rem; line-height: 1.35 }
