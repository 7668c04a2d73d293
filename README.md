# Moving Without Losing Mail

A web page, written in Stet, that plans a domain's move around cached DNS records. SPEC.md has the brief.
