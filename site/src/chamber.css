.suggestion { justify-self: center; min-height: 2.75rem; padding-inline: 1.5rem; font-size: 1.05rem }
