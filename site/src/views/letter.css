.letter { display: inline-block; min-width: 21px; padding-inline: 3px; border-radius: 5px; background: var(--tone); color: white; font-size: 0.85rem; line-height: 21px; text-align: center }
