{"records":[{"key":{"kind":"order","parts":[{"placeholder":{"kind":"order","serial":1}}]},"content":{"value":"order","references":{}},"creation":"accepted","has_changes":false,"revision":1},{"key":{"kind":"invoice","parts":[{"placeholder":{"kind":"invoice","serial":2}}]},"content":{"value":"invoice","references":{"order":{"kind":"order","parts":[{"placeholder":{"kind":"order","serial":1}}]}}},"creation":"unsent","has_changes":true,"revision":2}],"confirmed":[],"last_serial":2,"last_revision":2}
