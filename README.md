# Claims Reserve Review Guide

An HTTP service that walks an actuary through the judgments behind a claims forecast. See SPEC.md.
