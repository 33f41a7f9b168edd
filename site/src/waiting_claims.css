/* It's tall enough for a thumb, and wraps where it would run into Withdraw. */
.change { max-width: 100%; height: auto; min-height: 2.25rem; margin-top: 0.4rem; white-space: normal }
