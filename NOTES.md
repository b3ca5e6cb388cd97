# Notes

## Open questions about the spec
- **Which site, and what is its API?** The spec names none, so README.md defines a small one. A real site's would go in src/site.stet.
- **What is the site's request limit?** The spec gives no number, and a guess could exceed it, so `--limit` and `--per` are required.
- **How late can the site act on a request that it never answered?** The syncer assumes a minute. A create that lands later than that could leave a listing that the syncer doesn't know of.
- **What acknowledges a create whose reply was lost?** The site's answer to a lookup does. Sending the create again would be wrong if the animal has since been put on hold.
- **Are fostered animals up for adoption?** They are listed, and marked as in foster. One that's fostered and on hold has to have the status `hold`.

## Rules that must always hold
1. An animal on hold is never sent to the site as available.
2. A withdrawal is never sent before the site has acknowledged the create that it cancels.
3. The site never gets more requests in any window than it allows, even from runs that follow each other.
4. After a throttle, nothing is sent until its delay has passed, even by the next run.
5. Only what has changed is sent: a snapshot's diff against itself is empty, and applying a diff to the old snapshot gives the new one.
6. No change is lost. Whatever fails, it's either on the site or left for the next run.
