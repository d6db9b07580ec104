.notice pre { max-height: 20rem; margin-block: 0.75rem; overflow: auto; white-space: pre-wrap; }
