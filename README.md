# Domain Name Registry Desk
A practice registry that sellers of domain names can test against, over TCP. NOTES.md has its rules.
